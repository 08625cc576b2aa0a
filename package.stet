stet 55 sha384:26ddffcae810c9e652173bd82c143449b901fbec22662ef3d37be99e9c436ea6b13803723d2f2c6d0cbd96cded67af8a

// A withdrawal reaches the mirrors that the vault lists, which the command line doesn't name.
limits src/main.stet
  may edit anything
  only src/place may use system.any_path
