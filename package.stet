stet 55 sha384:26ddffcae810c9e652173bd82c143449b901fbec22662ef3d37be99e9c436ea6b13803723d2f2c6d0cbd96cded67af8a

// All that this program may access.
limits src/main.stet
  may edit $--data, data
  may read /etc/localtime, /usr/share/zoneinfo, args
  may connect to $FIRST_SUPPLIER_URL with FIRST_SUPPLIER_TOKEN, $SECOND_SUPPLIER_URL with SECOND_SUPPLIER_TOKEN
  only src/suppliers may use network
