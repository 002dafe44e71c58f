# On each of these keys, a short line cuts off a corner that has a spot beside it, so there's little
# room for the line's number. src/numbering.tests, student.py and printing.py all try them.
medium 426400
medium 876398
medium 428843
medium 220356
easy 346892
