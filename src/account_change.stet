// The record of something that a moderator has set for someone under People.
import ./standing { Trust }

pub type Setting = standing(Trust) | name(Text)

pub data AccountChange {
  moderator_id: Text,
  at: Moment,
  member_id: Text,
  member_name: Text,  // as it was just before
  setting: Setting,
}
