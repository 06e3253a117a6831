# predictmap
A sorted map with integer keys, indexed by a few straight lines that predict where each key is.
