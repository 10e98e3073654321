import server/scenarios { anonymous, kill, start }
import ./account { joined }
import ./main { play }

with scenarios

test "a thread is started once, even if it's sent again after the server is killed" {
  play(() => {
    ann = joined("ann")
    same_call = ann.with_header("idempotency-key", "k1")
    starting = Server.posting.start_thread("Slugs", "They ate the lot.")
    expect same_call.send(starting) == 1
    kill()
    start([])
    expect same_call.send(starting) == 1
    expect ann.send(starting) == 2
    expect anonymous().send(starting) fails e and e.kind is :signed_out
  })
}
