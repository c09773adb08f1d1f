Kettle::boil
Kettle::boil
Teapot
my_breakfast
