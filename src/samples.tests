// Inputs that the tests of several modules share.

const link_bytes: [u8] = embed "../example/link.json"
const survey_bytes: [u8] = embed "../example/survey.csv"

pub fn link_json() -> Text { link_bytes.utf8_lossy() }
pub fn survey_csv() -> Text { survey_bytes.utf8_lossy() }
