
1578960306 11354 18 2 4848
