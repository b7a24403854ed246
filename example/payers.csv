payer,customer
J SMITH,Cedar Cafe
