expect "{largest}" == "9".repeat(max_digits)
expect scale(-125, 1, 4) == -125_000
expect add(largest, -1) == largest - 1
expect add(largest, 1) fails _
expect add(-1, -largest) fails _
