NODELIST|CPUS|MEMORY|GRES
n01|64|262144|(null)
n02|64|262144|(null)
n03|64|262144|(null)
gpu1|32|524288|gpu:a100:4(S:0-1)
