```sources
[URI] refs/uri.abnf
```

```abnf
Host     = uri-host [ ":" port ]
uri-host = <host, see [URI], Section 3.2.2>
port     = <port, see [URI]>
```

```valid Host
example.org:80
```

```valid Host
a_b
```
