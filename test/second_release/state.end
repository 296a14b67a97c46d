
3289325336 23679 43 2 4743
