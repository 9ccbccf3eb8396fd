# The program only uses Python's standard library.
