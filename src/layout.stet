// Where things are in a shot's folder.
import ./names { Name }
import ./plans { Delivery }

pub const sheet_file = "sheet.txt"
pub const approvals_file = "approved.txt"
pub const batches_folder = "batches"

pub fn blank_path(format: Name) -> Text { "blank.{format}" }

pub fn drawing_path(delivery: Delivery, format: Name) -> Text {
  "{batches_folder}/{delivery.batch}/{delivery.layer}/{delivery.drawing}.{format}"
}
