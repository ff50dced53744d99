expect waits([3s, 1s, 2s]) == "The median wait was 2.000s, and the longest was 3.000s."
expect waits([4s, 1s, 3s, 2s]) == "The median wait was 2.000s, and the longest was 4.000s."
