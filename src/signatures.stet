// Who did something, by name, as the page shows it.
import fields
import ./account
import ./records { Retraction, Stamp }
import ./state { State }

pub data Signature { name: Text, at: Moment }
pub data SignedReason { reason: Text, signature: Signature }

pub Signature is fields.Fields
pub SignedReason is fields.Fields

pub fn Signature.new(db: State, stamp: Stamp) -> Signature {
  Signature { name: account.name_of(db, stamp.user_id), at: stamp.at }
}

pub fn SignedReason.new(db: State, retraction: Retraction) -> SignedReason {
  SignedReason { reason: retraction.reason, signature: Signature(db, retraction.made) }
}
