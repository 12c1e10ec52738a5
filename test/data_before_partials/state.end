
3828596092 5644 11 2 3144
