supplier,minimum_order,delivery_charge
Hill Dairy,,12.50
"Cole, Sons & Co",30,
Sud Import,200,15
