// Add this to school.txt. The robot has followed its first plan as far as the workshop's door.
blocked % 2,8,11
dropped 1,7,7 1,3,16 1,6,25 2,7,16
inspected D C
robot 2,7,11
