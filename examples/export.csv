Stock export
item,supplier,on_hand,on_order,daily_demand,demand_sd,lead_days,shelf_days,case_size,case_price
Milk 1L,Hill Dairy,130,0,60,20,2,7,12,10.80
