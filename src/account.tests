import server/scenarios { anonymous, checkpoint }
import ./main { play }
import ./testing/people { address, mailed_code, post_join }

test "nobody joins without the code that was mailed to their address" with scenarios {
  play(() => {
    since = checkpoint()
    _ = post_join("ann", address("ann"), none)
    code = mailed_code(since, to: address("ann"))
    expect post_join("bo", address("bo"), code).contains("That code is wrong")
    expect anonymous().send(Server.account.sign_in("bo@example.com", "a-password")) fails _
  })
}
