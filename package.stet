stet 55 sha384:26ddffcae810c9e652173bd82c143449b901fbec22662ef3d37be99e9c436ea6b13803723d2f2c6d0cbd96cded67af8a

// All that this program may access. If its code needs more, stet check says what to add.
limits src/main.stet
  may read args

  // Only the log erases anything from a disk.
  only src/log may use src/disk.Disk.truncate
  only src/log may use src/disk.Disk.set_discarding

  // Only a node decides that its new disk has been refilled.
  only src/node may use src/disk.Disk.mark_refilled
