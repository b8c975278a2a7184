
3309536385 5661 14 2 3257
