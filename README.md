# stagerace

Steps an imagined desert runner's heat, stomach, water and fuel through a stage race. It's a library
in Stet, for a program in Rust to call.
