// What someone without a maintainer's token can learn.
import codec
import server/scenarios {
  checkpoint, close, count_files_containing, count_writes_containing, send_sigterm, set_disk_fault,
  write_bytes,
}
import ../main { secret, with_server }
import ./helpers { report_a_small_world, report_text, send, token }

with scenarios

// ## Strangers

test "only a connection that has logged in can ask" {
  with_server(() => {
    expect send("ann", "LOGIN {secret}") == "OK"
    for request in [
      "SUMMARY",
      "FEATURES",
      "BREAKS goto",
      "ORDER",
      "BEST 1",
      "FIXES",
      "UNLISTED",
      "VERSIONS json",
      "RELEASES",
      "UPGRADED BREAKS",
      "FIXED json 1.4.0 goto",
      "FIXED json 1.4.0 eval",
      "UNFIXED json 1.2.0 octal",
      "LOGIN {token(1)}\nSUMMARY",
    ] {
      reply = write_bytes("stranger", "{request}\n", 5s)
      expect reply.bytes() == "ERR denied\n"
      expect reply.is_closed()
      close("stranger")
    }
  })
}

// Returns all that's said to someone without a maintainer's token, who reports as a new project.
fn replies_to_stranger(project: Int) -> List<Text> {
  requests = [
    report_text(project, "2.0.0 partial manual", ["goto", "tabs IN json", "macros"]),
    report_text(project, "2.0.0 complete automated", ["octal"]),
    report_text(project, "2.0.0 complete manual", ["tabs IN json,"]),
    report_text(project, "2.0.0 complete manual", ["tabs, IN json"]),
    "SUMMARY",
    "BREAKS macros",
    "LOGIN {token(1)}",
  ]
  requests.map(request => {
    reply = send("stranger", request)
    close("stranger")
    reply
  })
}

test "a stranger can't tell whether any other project has reported" {
  with_server(() => {
    when_empty = replies_to_stranger(8)
    expect when_empty[0] == "OK uses=3"

    report_a_small_world()
    expect replies_to_stranger(9) == when_empty
  })
}

// ## Tokens

test "a maintainer's token isn't the same in capitals" {
  with_server(() => {
    expect send("ann", "LOGIN {secret.upper_ascii()}") == "ERR denied"
  })
}

test "a project's token is never written to disk" {
  with_server(() => {
    token_bytes = "sixteen letters!"
    digits = codec.hex(token_bytes)
    expect send("a", "BUILD {digits} 2.0.0 partial manual\nUSE goto IN left-pad\nEND")
      == "OK uses=1"
    send_sigterm()
    expect count_files_containing("left-pad") > 0
    expect count_files_containing(each(digits[..], token_bytes[..])) == 0
  })
}

test "no part of a token reaches the log, the disk or a reply, however its request ends" {
  with_server(() => {
    since = checkpoint()
    token_bytes = "Zq7#kW2!vX9@mR4%"
    digits = codec.hex(token_bytes)
    header = "BUILD {digits} 2.0.0 partial manual"
    var replies = ""
    for request in [
      "{header}\nUSE goto IN left-pad\nUSE macros\nEND",
      "{header}\nUSE goto",
      "{header}\n{header}",
      "{header}\nUSE {digits},",
      "{header} {"x".repeat(40_000)}",
      "BUILD {digits}00 2.0.0 partial manual",
      "BUILD {digits} 2.0 partial manual",
      "BUILD {digits}",
      "LOGIN {digits}",
      "LOGIN {secret}0",
      "LOGIN {secret} {secret}",
      "LOGIN {secret}\nBREAKS {digits}",
      "LOGIN {secret}\nSUMMARY\nFEATURES\nBREAKS\nORDER\nBEST 1\nFIXES\nUNLISTED",
      "GET /{digits} HTTP/1.1\r\nAuthorization: Bearer {secret}\r\n\r",
    ] {
      replies += send("client", request)
      close("client")
    }

    set_disk_fault(:full)
    expect send("client", "{header}\nUSE octal\nEND") == "ERR try_later"
    set_disk_fault(:ok)
    send_sigterm()

    // The searches do find what's meant to be there.
    expect since.was_logged("can't save a report")
    expect count_writes_containing("left-pad") > 0 and replies.contains("fix=left-pad")

    for whole in [digits[..], token_bytes, secret] {
      for at in 0..=whole.size - 8 {
        piece = whole[at..at + 8]
        expect since.places_reached(piece) == []
        expect count_writes_containing(piece) == 0
        expect not replies.contains(piece)
      }
    }
  })
}
