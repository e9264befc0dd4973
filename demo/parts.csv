id,item,price,in_stock,zip
1,"Bolt, hex",0.25,true,02134
2,"Washer
(pack of 100)",3,false,94110
3,5" nail,0.1,true,10001
300,"The ""big"" wrench",,true,60614
301,Saw
