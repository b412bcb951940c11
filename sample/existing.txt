paypal
Bill
José
