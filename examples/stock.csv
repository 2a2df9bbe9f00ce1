item,supplier,on_hand,on_order,daily_demand,demand_sd,lead_days,shelf_days,case_size,case_price
Milk 1L,Hill Dairy,130,0,60,20,2,7,12,10.80
Fresh cream,Hill Dairy,8,0,4,3,2,2,6,9.00
Baked beans,"Cole, Sons & Co",35,5,10,8,3,,6,4.50
Rice 5kg,"Cole, Sons & Co",200,100,12,5,10,,4,26.00
Olive oil,Sud Import,20,0,2.5,1.5,14,540,6,42.00
