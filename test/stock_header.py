"""The stock file's first line, without its line end, for the scripts in this folder."""
HEADER = ("item,supplier,on_hand,on_order,daily_demand,demand_sd,lead_days,shelf_days,"
          "case_size,case_price")
