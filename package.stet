stet 55 sha384:26ddffcae810c9e652173bd82c143449b901fbec22662ef3d37be99e9c436ea6b13803723d2f2c6d0cbd96cded67af8a

// All that this program may access. Each transfer listens at a free port of its own.
limits src/main.stet
  may listen on $--host:$--port, $--host:69, $--host:0, 127.0.0.1:$--status-port
  may connect to 127.0.0.1:$--port
  may edit $--root
