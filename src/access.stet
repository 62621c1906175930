// Who is calling, and which routes they may use. A handler takes one of the checks below as its
// first parameter, and never tests a role itself.
import keys { Keys }
import settings
import server/auth
import server/http { SignedIn }
import server/verbs { NoDatabase }

// Reads the shop's own key from the settings.
pub fn shop_key() -> keys.Key {
  key = Keys.get("SHOP_KEY") else fail settings.invalid("SHOP_KEY", "is required")
  if not keys.has_min_size(key, 16) { fail settings.invalid("SHOP_KEY", "needs 16 bytes or more") }
  key
}

pub fn sign_in(request: http.SignInRequest, shop: keys.Key) -> auth.SignIn<Text> {
  proof = auth.verify_key("shop", request.bearer(), shop) catch e { return auth.key_unavailable(e) }
  auth.by_proof(proof, 0)
}

pub check Shop { pub caller: SignedIn<Text> }

pub Shop is verbs.Caller<Text> {
  checks = ["shop"]
  fn admit(take by: SignedIn<Text>, _: (), edit _tx: NoDatabase) -> Shop { Shop { caller: by } }
}
