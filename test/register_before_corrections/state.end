
561696039 2594 9 2 1998
