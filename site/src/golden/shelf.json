{
  "level": "extended",
  "numbers": [["single", 2], ["extended", 3]],
  "works": [
    [["single", 2], {
      "places": [
        {"left": 0, "start": 0, "end": 13, "is_backward": false, "is_on_tape": true},
        {"left": 27, "start": 32, "end": 34, "is_backward": false, "is_on_tape": true},
        {"left": 18, "start": 18, "end": 30, "is_backward": false, "is_on_tape": false},
        {"left": 15, "start": 19, "end": 28, "is_backward": false, "is_on_tape": true},
        {"left": 5, "start": 8, "end": 19, "is_backward": false, "is_on_tape": true},
        {"left": 35, "start": 39, "end": 48, "is_backward": false, "is_on_tape": true},
        {"left": 23, "start": 28, "end": 39, "is_backward": false, "is_on_tape": true}
      ],
      "hints_used": 10,
      "best": 6
    }],
    [["extended", 3], {
      "places": [
        {"left": 0, "start": 0, "end": 15, "is_backward": false, "is_on_tape": true},
        {"left": 27, "start": 32, "end": 42, "is_backward": false, "is_on_tape": true},
        {"left": 10, "start": 14, "end": 16, "is_backward": false, "is_on_tape": true},
        {"left": 38, "start": 42, "end": 54, "is_backward": false, "is_on_tape": true},
        {"left": 40, "start": 40, "end": 50, "is_backward": false, "is_on_tape": false},
        {"left": 42, "start": 47, "end": 49, "is_backward": false, "is_on_tape": true},
        {"left": 16, "start": 21, "end": 32, "is_backward": false, "is_on_tape": true},
        {"left": 50, "start": 54, "end": 64, "is_backward": false, "is_on_tape": true},
        {"left": 5, "start": 10, "end": 21, "is_backward": false, "is_on_tape": true},
        {"left": 8, "start": 8, "end": 18, "is_backward": true, "is_on_tape": false}
      ],
      "hints_used": 14,
      "best": 9
    }]
  ]
}
