test shift {
  0, [9, 9, 9, 9, 9, 1] => 1
  4, [0, 9, 9, 9, 5, 3] => 3
  2, [9, 9, 1, 9, 9, 9] => 2
  // In silence, and in any other tie with its own band, a bat stays where it is.
  3, [0, 0, 0, 0, 0, 0] => 3
  // Of two quiet bands it makes for the nearer, or for the lower if they're equally near.
  3, [0, 9, 9, 9, 9, 0] => 4
  2, [0, 9, 9, 9, 0, 9] => 1
}
