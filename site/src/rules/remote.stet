// Lets a judge rank on a device of their own, with no server in between. The chair sends them an
// invitation inside a link, and they send back a code that holds their ballot.
import codec
import crc
import json { Json }
import ./ballot { Ballot, ProposalId }
import ./panel { JudgeId, Panel, Proposal }

// It has nobody's marks in it.
pub data Invitation {
  panel: Text,
  title: Text,
  judge: JudgeId,
  name: Text,
  proposals: Map<ProposalId, Proposal>,
}

Invitation is Json

pub data Reply { panel: Text, judge: JudgeId, name: Text, ballot: Ballot }
Reply is Json

pub type Refusal = damaged | other_panel | unknown_judge

pub fn invitation_code(panel: Panel, judge: JudgeId) -> Text? {
  name = try panel.judges.get(judge)?.name
  pack(json.encode(Invitation {
    panel: panel.id,
    title: panel.title,
    judge,
    name,
    proposals: panel.ballot_cards(),
  }))
}

pub fn read_invitation(code: Str) -> Invitation? { json.try_decode<Invitation>(try unpack(code)) }

pub fn reply_code(invitation: Invitation, ballot: Ballot) -> Text {
  pack(json.encode(Reply {
    panel: invitation.panel,
    judge: invitation.judge,
    name: invitation.name,
    ballot,
  }))
}

pub fn read_reply(panel: Panel, code: Str) -> Reply {
  // A ballot is never taken for another panel's, or for another judge's.
  claim if succeeds {
    result.panel == panel.id and panel.judges.get(result.judge)?.name == result.name
  }

  text = unpack(code) else fail Refusal.damaged
  reply = json.try_decode<Reply>(text) else fail Refusal.damaged
  if reply.panel != panel.id { fail Refusal.other_panel }
  if panel.judges.get(reply.judge)?.name != reply.name { fail Refusal.unknown_judge }
  reply
}

// The checksum catches a code that was cut short or mistyped. It isn't a signature.
fn pack(text: Str) -> Text {
  var bytes = List<u8>()
  bytes.put_be32(crc.crc32(0, text))
  bytes.extend(text)
  codec.base64_url(bytes)
}

// A mail program may have broken the code into lines.
fn unpack(code: Str) -> Text? {
  bytes = try codec.from_base64_wrapped(code)
  checksum = try bytes.be32(0)
  if checksum != crc.crc32(0, bytes[4..]) { return none }
  try bytes[4..].utf8()
}
