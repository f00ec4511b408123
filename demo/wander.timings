# Each number is one turn, in microseconds. There are 20 for each of six frames.

# Spinning up, and still under 900 rpm.
120000 115385 111111 107143 103448 100000 96774 93750 90909 88235
85714 83333 81081 78947 76923 75000 73171 71429 69767 68182

# Speeding up through the allowed range.
66667 64881 63199 61624 60156 58794 57538 56387 55337 54388
53537 52782 52122 51553 51075 50687 50385 50171 50043 50000

# Wandering around 1,200 rpm.
50000 50464 50882 51214 51427 51500 51427 51214 50882 50464
50000 49536 49118 48786 48573 48500 48573 48786 49118 49536

# Gusts.
50000 50000 50300 50900 51400 50600 49800 49100 49600 50400
51100 50500 49700 49000 49300 50100 50300 50000 50000 50000

# Steady.
50000 50000 50000 50000 50000 50000 50000 50000 50000 50000
50000 50000 50000 50000 50000 50000 50000 50000 50000 50000

# Running away, past 1,800 rpm.
50000 49793 49180 48193 46875 45283 43478 41522 39474 37383
35294 33241 31250 29340 27523 25806 24194 22684 21277 19967
