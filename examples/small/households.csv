household,children,now,new
Ada,2,900,1200
