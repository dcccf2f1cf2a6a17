// What a form showed may be too long for a request, so the form sends back its fingerprint.
import codec
import json { Json }
import sha256

// The claims take it on trust that values which differ have different fingerprints.
pub fn of<T: Json>(shown: T) -> Text { codec.hex(sha256.sha256(json.encode(shown))) }
