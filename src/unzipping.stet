// Undoes gzip for each try of a call, unless the reply is an error.
//
// The HTTP client's own `decompress` also undoes an error's. If that body is damaged, it loses the
// reply's Retry-After, and won't try a 429 or a 503 again. As a provider of Http, this runs within
// the client's retries, so a listing whose gzip is damaged is still asked for again.
import gzip
import web { Http, Response, SendResult }

pub data Unzipping {}

fn is_zipped(reply: Response) -> Bool {
  [coding] = reply.headers.all("content-encoding") else return false
  coding.equals_no_case_ascii("gzip") or coding.equals_no_case_ascii("x-gzip")
}

fn unzipped(take reply: Response, max_body: Int) -> SendResult {
  if reply.status >= 400 or reply.truncated or reply.body.is_empty() or not is_zipped(reply) {
    return :response(reply)
  }

  body = gzip.decompress(reply.body, max_output: max_body) catch e {
    if e is :too_big { return :too_large(reply.status, :decompressed) }
    return :truncated(reply.status, :bad_gzip)
  }

  // The headers are dropped, or JSON that doesn't parse would be blamed on their content-encoding.
  :response(Response { ..reply, body, headers: web.Headers {} })
}

pub Unzipping is Http {
  fn send(self, url: Url, via: web.Route, request: web.Request) -> Http.send {
    // The limit on a reply's size is passed on.
    claim before Http.send(_, _, sent) { sent.max_body == request.max_body }

    match Http.send(url, via, request) {
      :ok(:response(reply)) => :ok(unzipped(reply, request.max_body))
      other => other
    }
  }

  forward send_listed,
    send_public,
    count_try,
    new_call,
    read,
    write,
    finish,
    close,
    socket_headers,
    accept_socket,
    run_socket,
    receive,
    send_message,
    unsent_bytes,
    wait_until_sent,
    close_socket,
    wait_to_retry
}
