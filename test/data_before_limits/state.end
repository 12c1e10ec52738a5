
4293807446 6089 11 2 3075
