# uneven

A package that stores a sequence of differently sized variants in a few size groups, so that rare large values don't inflate all the small ones.
