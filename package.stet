stet 55 sha384:26ddffcae810c9e652173bd82c143449b901fbec22662ef3d37be99e9c436ea6b13803723d2f2c6d0cbd96cded67af8a

// Each layer is restricted, so it only computes. Only src/main.stet can change a file.
folder src/mosaic restricted
folder src/picture restricted
folder src/input restricted

// All that this program may access.
limits src/main.stet
  may read args
  may edit $--out
  only src/main may use files except files.read
  only src/main, src/loading, src/overwriting may use files.read
