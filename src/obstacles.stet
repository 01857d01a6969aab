// Every reason that a repair has for refusing a master.

pub type Obstacle =
  | other_picture              // the file is a master, but not of the recorded picture
  | unrecognized               // too little of the file is left to tell which picture it has
  | no_good_copy(block: Size)  // neither the file nor a spare has this block intact
  | no_evidence                // the record is lost, and nothing is left to make it from
  | different_pictures         // the record is lost, and only the user knows which copy is right

pub fn Obstacle.message(self) -> Text {
  match self {
    :other_picture => "it may be the only copy of that picture, so move it away first"
    :unrecognized => "it may be another picture, so move it away first"
    :no_good_copy(block) => "there's no good copy of picture block {block}"
    :no_evidence => "there's no intact picture and valid caption to make a record from"
    :different_pictures => "its copies are of different pictures, so leave out the wrong ones"
  }
}
