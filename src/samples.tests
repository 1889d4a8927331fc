// Inputs that the tests of several modules share.

const link_bytes: [u8] = embed "../example/link.json"

pub fn link_json() -> Text { link_bytes.utf8_lossy() }
