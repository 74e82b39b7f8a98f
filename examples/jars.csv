Preserve,Note,Made,Jars
Plum Jam,,August 2026,2
Seville Orange Marmalade,Thick cut,January 2027,3
Green Tomato & Apple Chutney,"Keep in the fridge once it’s open, and eat within six weeks",October 2026,2
Crème de Cassis,Not for children,,1
