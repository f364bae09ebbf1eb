import server/scenarios { anonymous }
import ./main { play }

test "a new shop has no flavors, which anyone can see" with scenarios {
  play(() => { expect anonymous().send(Server.flavors.list()).is_empty() })
}
