# Each line is a source, and then its columns. Columns of the same name are joined.
orders     order item
stock      item depot
shipments  shipment order
