stet 55 sha384:26ddffcae810c9e652173bd82c143449b901fbec22662ef3d37be99e9c436ea6b13803723d2f2c6d0cbd96cded67af8a

// All that this program may access. If its code needs more, stet check says what to add.
//
// Don't narrow `may edit`. The runtime would then rename files on the thread that hears the
// presses, and refuse a converter that's in the output folder. Claims confine the edits instead,
// and the owner allows `anything` only for as long as they keep them in the output folder.
limits src/main.stet
  may read args
  may edit anything
  may run /proc/self/exe *, $NEXTCOLOR_GO_BETWEEN_FOR *
