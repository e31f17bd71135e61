<style>
line.cause0 { stroke: #0b62a8 }
line.cause1 { stroke: #e09a10 }
line.cause2 { stroke: #7a4a2b }
line.cause3 { stroke: #0a8f6b }
line.cause4 { stroke: #b8609c }
line.other { stroke: #5c666e }
</style>
