# A ? makes a source optional, so an order is in the view before it has stock or a shipment.
orders       order item
stock?       item depot
shipments?   shipment order
deliveries?  shipment day
