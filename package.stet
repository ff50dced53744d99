stet 55 sha384:26ddffcae810c9e652173bd82c143449b901fbec22662ef3d37be99e9c436ea6b13803723d2f2c6d0cbd96cded67af8a

// All that this program may access. If its code needs more, stet check says what to add.
limits src/main.stet
  may read $--clients

  // These make endorsements and requests unforgeable: only the simulator hands them out.
  only src/simulation may use src/endorsement.Key.issue, src/request.Request.issue

  // An honest server's votes all go through its Endorser, its dispatches through its Replica, and
  // its answers through its Clerk.
  only src/endorser, src/replica, src/clerk, src/liar, src/counterfeit may use src/endorsement.Key.endorse

  // A voter hears another site only through the check of its certificate.
  only src/site may use src/voter.Voter.hear
