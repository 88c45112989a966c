
4035898037 9440 19 2 5380
