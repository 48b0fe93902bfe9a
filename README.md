# Mainframe extract converter

A TCP server that unpacks fixed-width mainframe records into readable report lines.
