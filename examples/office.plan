# A three-floor office building.
cuts 6
depths 0-9
max-step 7
min-difference 1 by 2

master Building 352641
floor  Floor-1  572641 under Building shares 1 2
floor  Floor-2  712641 under Building shares 1 2
floor  Floor-3  132641 under Building shares 1 2
tenant Acme     574841 under Floor-1  shares 3 4
door   Acme.1   574863 under Acme

retired 574885  # lost in March
