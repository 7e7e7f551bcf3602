// The histories that several subjects use.

pub const history: List<Text> = [
  "scp app.tgz web1:/srv",
  "scp app.tgz web1:/srv",
  "scp app.tgz web2:/srv",
  "scp 'My Notes.txt' backup:/home",
  "uptime",
  "uptime  ",
  "ls",
]

pub fn install(file: Str, host: Str) -> Text {
  "scp {file} {host}:/tmp/ && ssh {host} sudo install /tmp/{file} /opt/app/"
}

pub const releases: List<Text> = [
  install("app-1.0.tar.gz", "web02"),
  install("app-1.1.tar.gz", "web01"),
]
