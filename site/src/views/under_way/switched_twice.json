{
  "domain": "acme.example",
  "old_list": {"text": "@ 3600 A 203.0.113.10\n@ 3600 NS ns.old.example.\nshop 300 A 203.0.113.25"},
  "new_list": {"text": "@ 3600 A 198.51.100.7\n@ 3600 NS ns.new.example.\nshop 300 A 198.51.100.8"},
  "decisions": {
    "intended": [
      {
        "name": {"labels": ["example", "acme"]},
        "topic": "address",
        "before": {"found": [{"kind": "a", "numbers": [], "text": "203.0.113.10", "strings": []}]},
        "after": {"found": [{"kind": "a", "numbers": [], "text": "198.51.100.7", "strings": []}]}
      },
      {
        "name": {"labels": ["example", "acme", "shop"]},
        "topic": "address",
        "before": {"found": [{"kind": "a", "numbers": [], "text": "203.0.113.25", "strings": []}]},
        "after": {"found": [{"kind": "a", "numbers": [], "text": "198.51.100.8", "strings": []}]}
      }
    ],
    "copies": [],
    "keeps_mail": false
  },
  "schedule": {
    "start": 1803891600,
    "switch": 1804251600,
    "short_ttl": 300,
    "registry_ttl": 172800,
    "margin": 3600,
    "is_in_working_hours": false
  },
  "asked": {
    "lowered": [{"name": {"labels": ["example", "acme"]}, "kind": "a"}],
    "short_ttl": 300,
    "mail": [],
    "switch": 1803895200
  },
  "history": {
    "switch": 1804251600,
    "records": [
      {
        "name": {"labels": ["example", "acme"]},
        "value": {
          "kind": "ns",
          "numbers": [],
          "target": {"labels": ["example", "new", "ns"]},
          "text": "",
          "strings": []
        },
        "ttl": 3600
      },
      {
        "name": {"labels": ["example", "acme"]},
        "value": {"kind": "a", "numbers": [], "text": "198.51.100.7", "strings": []},
        "ttl": 3600
      },
      {
        "name": {"labels": ["example", "acme", "shop"]},
        "value": {"kind": "a", "numbers": [], "text": "198.51.100.8", "strings": []},
        "ttl": 300
      }
    ],
    "since_start": [
      {
        "name": {"labels": ["example", "acme", "shop"]},
        "value": {"kind": "a", "numbers": [], "text": "203.0.113.25", "strings": []}
      },
      {
        "name": {"labels": ["example", "acme", "shop"]},
        "value": {"kind": "a", "numbers": [], "text": "198.51.100.8", "strings": []}
      }
    ],
    "is_reloaded": true,
    "passed": 1804208400,
    "earlier": [
      {
        "record": {
          "name": {"labels": ["example", "acme", "shop"]},
          "value": {"kind": "a", "numbers": [], "text": "203.0.113.25", "strings": []},
          "ttl": 86400
        },
        "since": 1803895200
      }
    ]
  }
}
