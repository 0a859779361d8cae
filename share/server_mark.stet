// The server puts this header on every answer, so a phone can tell those from a gateway's or a wifi
// network's. The script in site/index.html has the name too.
pub const header = "next-runner-up"
