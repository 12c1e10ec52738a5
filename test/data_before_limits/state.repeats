„“ım[*Y\˜Î!ß-#EŸ7oÊÈ£ÂÃ'k×M×!