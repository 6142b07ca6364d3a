// Every datagram is a tag, a space and a line, where the tag is an HMAC-SHA-256 in hex. The office
// has the key. Each valve has one that's derived from it, and is only good for its own block's ASK.
import codec
import settings
import sha256
import server/config

const min_key_size = 16

pub type Key { office: settings.Secret }

// A request whose tag was right.
pub type Signed { pub readonly line: Text, tag: Text, key: List<u8> }

// The key as it was given. A setting's text isn't that, since some bytes are escaped in it.
fn Key.bytes(self) -> List<u8> { @office.expose().exact_bytes() }

pub fn key_from_env() -> Key {
  if settings.secret("WATER_KEY") is some(office) {
    key = Key { office }
    if key.bytes().utf8() is none { fail config.exit_error(2, "WATER_KEY has to be valid UTF-8") }
    if key.bytes().size >= min_key_size { return key }
  }

  fail config.exit_error(2, "WATER_KEY has to be a secret of at least {min_key_size} bytes")
}

// Returns none unless the datagram comes from someone who may make its request.
pub fn Key.verify(self, datagram: [u8]) -> Signed? {
  // The line that's passed on is the sender's own, and so has nothing of the key in it.
  claim if result is some(signed) { datagram.ends_with(signed.line) }

  (tag, rest) = (try datagram.utf8()).cut(' ')
  line = try rest
  key = match line.words().list()[..] {
    ["ASK", block, ..] => tag_for(@bytes(), "valve {block}").into_bytes()
    else => @bytes()
  }

  if not sha256.hmac(key, line).matches(try codec.from_hex(tag)) { return none }
  Signed { line, tag, key }
}

// The reply's tag covers the request's, so it can't be passed off as the answer to another request.
pub fn Signed.sign_reply(self, reply: Str) -> Text { "{tag_for(@key, "{@tag} {reply}")} {reply}" }

fn tag_for(key: [u8], message: Str) -> Text { codec.hex(sha256.hmac(key, message).to_send()) }
