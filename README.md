# correlation
A Stet package that finds the nearest valid correlation table to an inconsistent one.
