# Microwave Dish Heights
Finds the lowest workable mounting heights for a radio link between two towers.
