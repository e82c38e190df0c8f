import server/scenarios { Reply, anonymous }

with scenarios

fn post_quoted(path: Str, x: Str) -> Reply {
  anonymous().post(path, json.object().put("x", x).finish())
}

// Sends x in each way that gets 400 if it doesn't fit.
fn replies_to(x: Str) -> List<Reply> {
  [
    post_quoted("/body", x),
    anonymous().get("/query?x={x.percent_encode()}"),
    anonymous().post("/form", "x={x.percent_encode()}", :form),
    anonymous().with_header("x", x).get("/header"),
  ]
}

test "a request can't hold NaN or an infinity" {
  scenarios.run(main, () => {
    for x in ["NaN", "nan", "-NaN", "Infinity", "-Infinity", "+Infinity", "inf", "-INF"] {
      for reply in replies_to(x) { expect reply.status() == 400 and reply.text_at("field") == "x" }
      expect anonymous().get("/path/{x.percent_encode()}").status() == 404
    }
  })
}

test "a finite number keeps all its digits" {
  scenarios.run(main, () => {
    replies = replies_to("0.1") + [anonymous().get("/path/0.1"), post_quoted("/quoted", "0.1")]
      + ["/body", "/quoted"].map(path => anonymous().post(path, `{"x":0.1}`))
    for reply in replies { expect reply.body == "0.100000000000000000000000000000" }
  })
}

test "a server that takes numbers in quotes takes the three words that it does for a float" {
  scenarios.run(main, () => {
    for x in ["NaN", "Infinity", "-Infinity"] { expect post_quoted("/quoted", x).body == x }
    for x in ["nan", "inf", "+Infinity"] { expect post_quoted("/quoted", x).status() == 400 }
  })
}
