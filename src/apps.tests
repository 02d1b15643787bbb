// The apps that the tests of whole commands split.

// A module's text form, and its screens file.
pub data App { source: Text, screens: Text }

pub const streaming = App { source: streaming_source, screens: streaming_screens }
const streaming_source: Str = embed "../example/streaming.asm"
const streaming_screens: Str = embed "../example/screens.txt"

// This one has later links.
pub const routes = App { source: routes_source, screens: routes_screens }
const routes_source: Str = embed "../example/routes.asm"
const routes_screens: Str = embed "../example/routes.txt"

// Its screens take several requests.
pub const catalog = App { source: catalog_source, screens: catalog_screens }
const catalog_source: Str = embed "../example/catalog.asm"
const catalog_screens: Str = embed "../example/catalog.txt"

// Help pages, with a search screen that prints all their answers.
pub const help_pages = App {
  source: help_source,
  screens: ["home", "search", "fees", "cancel", "devices", "offline", "kids"]
    .map(name => "{name}: {name}\n")
    .join(""),
}

pub const tips =
  List.filled(12, "Type a word or two, and choose an answer from the list below.").join(" ")

pub const kids_answer = "A child's profile shows only the films that you allow,"
  + " and needs your code before anything else can be played or bought."

const help_source = """
  function home
    ref hello
    print
    ref smile
    print
    ref escape
    print
    ref unknown
    print
  text hello "Help"
  text smile "\\ud83d\\ude00"
  text escape "\\\\ud83d"
  text unknown "\\ufffd"
  function search
    ref tips
    print
    ref t_fees
    print
    ref t_cancel
    print
    ref t_devices
    print
    ref t_offline
    print
    ref t_kids
    print
  text tips "{tips}"
  function fees
    ref t_fees
    print
  text t_fees "No fees."
  function cancel
    ref t_cancel
    print
  text t_cancel "Cancel at any time."
  function devices
    ref t_devices
    print
  text t_devices "Watch on a phone, a tablet or a television."
  function offline
    ref t_offline
    print
  text t_offline "Films that you've saved can be watched for thirty days without a connection."
  function kids
    ref t_kids
    print
  text t_kids "{kids_answer}"
  """
