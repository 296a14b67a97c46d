
2819109740 17989 19 3 10726
