
1405805333 20668 37 2 5163
