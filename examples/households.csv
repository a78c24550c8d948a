household,adults,children,rent
Single adult,1,0,7200
Parent of two,1,2,10800
